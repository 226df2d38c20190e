# Notes

## Open questions about the spec
- **How much notice?** The spec says "its stated notice" and gives no number. It's two lines, the
  least that can close terza rima from any point. The meter states it on its plaque.
- **How does a song end when its length isn't 3n + 1?** Terza rima ends `YZY Z`, but coins can buy
  any length. Two spare lines make a couplet, `YZY ZZ`. Three make a stanza whose middle line looks
  back, `YZY ZYZ`.
- **Does time pass by the clock?** No. The program reads and prints whole lines, so time is counted
  in lines, and the meter waits for the player between stanzas.

## Rules that must always hold
1. I hear exactly the lines that I paid for, unless I leave early.
2. The song is terza rima: a stanza's outer lines rhyme, and its middle line sets the next stanza's
   rhyme.
3. If I stay to the end, or give the notice that the meter asks for, no rhyme is left unanswered.
4. If I stay to the end, or give that notice, the last line says farewell.
5. The meter never praises something that my car doesn't have.
6. What the meter says of my earlier visits is true, and it doesn't lose them or mix them up with
   another car's.
