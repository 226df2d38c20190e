heart  | red         | Your coat of red would shame a beating heart.
glow   | red         | So red, the traffic stops and will not go.
sigh   | blue        | Your blue was surely pilfered from the sky.
you    | blue        | Till you, I never saw the point of blue.
glow   | green       | You're green, the very color that means go.
street | green       | So green! A meadow's parked along my street.
day    | yellow      | Your yellow paint could substitute for day.
mine   | yellow      | You're yellower than any double line.
glow   | white       | You're whiter than the first unsalted snow.
night  | white       | No bride, no swan, no fridge was half so white.
night  | black       | So black, you are a traveling piece of night.
rain   | black       | You're black as fresh-laid asphalt after rain.
mine   | silver      | You're silver as a dime, and twice as fine.
near   | silver      | So silver, you outshine a chandelier.
day    | gray        | You've taught me all the passion that's in gray.
rain   | gray        | Your gray's the tender gray of coming rain.
cold   | gold        | I, raised on nickels, gaze at last on gold.
mine   | gold        | Your gold would put to shame the richest mine.
rain   | orange      | You're orange, which I try to rhyme in vain.
glow   | orange      | No traffic cone has half your orange glow.
street | brown       | You're brown as toffee, and about as sweet.
near   | brown       | You're brown and lovely as a good dark beer.
sigh   | pink        | You're pinker than the blushing morning sky.
glow   | pink        | So pink, you teach flamingos how to glow.
mine   | purple      | You're purple as an emperor's best wine.
air    | purple      | You're purple, like my verse. We make a pair.
rain   | beige       | They call you beige. I call the shade champagne.
air    | beige       | To be so boldly beige! Few cars would dare.
you    | dirt        | I'd write it in your dirt, that I love you.
air    | dirt        | Your grime is what the best explorers wear.
mine   | shine       | I see my own round face in all your shine.
night  | shine       | You gleam so clean, you lend the sun its light.
cold   | age         | You make it look so stylish to be old.
mine   | age         | The years have only deepened you, like wine.
you    | youth       | You've still the holy fragrance of the new.
day    | youth       | So new, you might have hatched just yesterday.
air    | small       | So small! You leave me half a space to spare.
heart  | small       | You're small enough to park inside my heart.
street | large       | Your grandeur overhangs by several feet.
sigh   | large       | You are so vast, you blot out half the sky.
near   | electric    | Electric love, so soft I barely hear!
heart  | electric    | Your voltage arcs directly to my heart.
air    | diesel      | Your diesel is as incense on the air.
street | diesel      | I set my clockwork by your diesel beat.
near   | manual      | You shift by hand! There's soul in every gear.
glow   | manual      | Your clutch has caught me, and it won't let go.
near   | loud        | Your roar's a lullaby the town can hear.
night  | loud        | You roar, and car alarms sing out all night.
sigh   | convertible | You fold your roof, and put on all the sky.
air    | convertible | Your top comes down. I'm trying not to stare.
cold   | pickup      | What worlds of mulch your pickup bed could hold!
mine   | pickup      | O pickup, you don't even need a line.
air    | van         | O van! O inner life! O room to spare!
heart  | van         | A van has room for sofas, and my heart.
sigh   | hatchback   | Your hatch goes up; my spirits rise as high.
heart  | hatchback   | A hatchback! Common sense become an art.
street | wagon       | O wagon, going on for feet and feet!
day    | wagon       | A wagon is a love that's here to stay.
rain   | sedan       | Sedan, I'll fight whoever calls you plain.
air    | sedan       | Sedan! So poised, so decent, and so square.
sigh   | suv         | O SUV, how gloriously high!
rain   | suv         | O SUV, I'd be your rough terrain.
cold   | rust        | Your rust is autumn, glorious to behold.
rain   | rust        | Your rust records your romance with the rain.
heart  | dent        | Your dent has left its likeness in my heart.
street | dent        | That dent's a dimple, and it's just as sweet.
mine   | scratch     | That scratch is, in its way, a perfect line.
cold   | scratch     | Your scratch is some brave story, left untold.
night  | sunroof     | Your sunroof frames a private square of night.
you    | sunroof     | Your sunroof gives the angels quite a view.
night  | spoiler     | Your spoiler's all that holds you back from flight.
near   | spoiler     | O spoiler, crown and glory of your rear!
night  | chrome      | Your chrome makes off with all the city's light.
mine   | chrome      | Your chrome reflects a lovesick face. It's mine.
you    | leather     | Your leather! Not in vain did cattle moo.
street | leather     | Your leather makes the luxury complete.
day    | sticker     | I hang on all your sticker has to say.
heart  | sticker     | I've read your sticker, learned it off by heart.
glow   | dice        | With dice like yours, I win on every throw.
day    | dice        | Your dice have hypnotized me with their sway.
air    | rack        | Your roof rack is the crown that monarchs wear.
cold   | rack        | Your roof rack bears what nothing else could hold.
rain   | hitch       | You have a hitch! O, had I but a chain!
glow   | hitch       | Your hitch has got my helpless heart in tow.
near   | radio       | Your radio is all I long to hear.
day    | radio       | Whatever's on your radio, let it play.
you    | tint        | Your tinted glass denies, and stirs, my view.
sigh   | tint        | Your tinted glass is veiled, and coy, and shy.
street | stripes     | Your stripes look fast while standing in the street.
mine   | stripes     | No tiger's stripes were ever drawn so fine.
day    | fins        | Your fins would chase a shark across the bay.
night  | fins        | Your fins suggest an interstellar flight.
glow   | alloys      | Your alloy wheels are haloes, worn below.
cold   | alloys      | On finer alloys nothing ever rolled.
