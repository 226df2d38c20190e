night  | Who parks before me? O, arresting sight!
night  | Hello, hello! You set my dial alight.
night  | Pull in, my love, and slightly to the right.
day    | Hail, chariot, and welcome to my bay!
day    | A car! A coin! O frabjous working day!
day    | Come in, come in, there's hardly much to pay.
you    | O joy, what vision backs into my view?
you    | I kept this space, these twenty feet, for you.
you    | Good day, sweet motorcar. How do you do?
air    | What rare perfume of rubber's on the air?
air    | Be welcome, love, to this, my humble square.
air    | Hello! Forgive me: I was built to stare.
street | Hail, fairest thing that ever graced the street!
street | The curb has brought us close. And so we meet.
street | Be welcome to my slab of cold concrete.
mine   | Of all the curbs in town, you stop at mine!
mine   | Hail, you who parked so nearly in the line!
mine   | Come in, my love, and never mind the sign.
rain   | Hail, sweetest thing to leave the outside lane!
rain   | Be welcome, love, and mind the open drain.
rain   | You park, and all my purpose is made plain.
glow   | A meter, humbly, begs to say hello.
glow   | You sidled in so parallel, so slow.
glow   | Be welcome to the finest of the row.
heart  | Hello! Your coin has landed in my heart.
heart  | You stop, my love, and that is where I start.
heart  | Be welcome! How you park! It's almost art.
sigh   | You stopped! When all the world goes driving by!
sigh   | Hello. I am a meter. I am shy.
sigh   | Draw near, and fill my one unblinking eye.
cold   | Be welcome, love; my curb was growing cold.
cold   | A car! Be still, my ticking, and behold!
cold   | Hello, my dear, if I may be so bold.
near   | Hail, traveler! How good to have you here.
near   | The street was merely street, and you appear.
near   | Be welcome! Stay a minute. Stay a year.
