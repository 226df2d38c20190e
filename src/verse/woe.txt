night  | O endless night!
night  | O wretched plight!
night  | O bitter spite!
day    | Alas the day!
day    | O cold dismay!
day    | I waste away.
you    | What shall I do?
you    | I break in two.
you    | My heart's askew.
air    | O blank despair!
air    | It isn't fair.
air    | Too much to bear!
street | O sore defeat!
street | My hopes retreat.
street | My heart's concrete.
mine   | I droop, I pine.
mine   | What grief is mine!
mine   | I'm fine. I'm fine.
rain   | O metered pain!
rain   | I tick in vain.
rain   | It looks like rain.
glow   | O heavy blow!
glow   | O coin-op woe!
glow   | My springs run low.
heart  | Alas, my heart!
heart  | I come apart.
heart  | O, how I smart!
sigh   | I want to cry.
sigh   | O why, O why?
sigh   | I creak, I sigh.
cold   | My coins run cold.
cold   | O grief untold!
cold   | I sag, I fold.
near   | Oh dear, oh dear.
near   | I shed a tear.
near   | The world is drear.
