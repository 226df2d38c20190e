night  | O sweet delight!
night  | My springs take flight!
night  | The world is bright!
day    | O happy day!
day    | Hip, hip, hooray!
day    | I swoon, I sway!
you    | Can it be true?
you    | I tick anew!
you    | I'm warmed right through!
air    | I float on air!
air    | O answered prayer!
air    | O rapture rare!
street | O, life is sweet!
street | I skip a beat!
street | My joy's complete!
mine   | O bliss divine!
mine   | What joy is mine!
mine   | I fairly shine!
rain   | Uncork champagne!
rain   | Joy floods my brain!
rain   | O sweet refrain!
glow   | I'm all aglow!
glow   | I overflow!
glow   | I love you so!
heart  | Be still, my heart!
heart  | O Cupid's dart!
heart  | I give a start!
sigh   | I think I'll fly!
sigh   | My hopes run high!
sigh   | I blush, I sigh!
cold   | O bliss untold!
cold   | My joys unfold!
cold   | I am consoled!
near   | I want to cheer!
near   | My skies are clear!
near   | I slip a gear!
