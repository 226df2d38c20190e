night  | That hydrant's looking at you, out of spite.
night  | What low garage will have you for the night?
night  | A valet, with your keys? I hope they bite.
night  | The lamppost leers. It's all he has, that height.
day    | Don't tell me you have tried Pay-and-Display.
day    | Some driveway tempts you. I know how cars stray.
day    | What does the car wash whisper through its spray?
day    | That tow truck wants to carry you away.
you    | That ferry takes on anyone. They queue!
you    | What tollbooth lifts its arm and waves you through?
you    | Mechanics see your underside. They do!
you    | That meter on my left has lost a screw.
air    | The mall has parking. Free. And do I care?
air    | A loading zone? A sordid, brief affair!
air    | That bollard's edging closer. Don't you dare.
air    | They have an app for parking now. Beware.
street | Do you tell other meters they are sweet?
street | That parking lot is acres of deceit.
street | It has nine floors! And how can I compete?
street | Go, see your carport. Only be discreet.
mine   | You smell of curb, and not a curb of mine.
mine   | You slowed down rather fondly for that sign.
mine   | That speed bump had his hands on you, the swine.
mine   | Go on, then, use the drive-through. I am fine.
rain   | I know about you and the passing lane.
rain   | You wait at crossings, gazing at the train.
rain   | That tow truck only loves you for his chain.
rain   | A stub from some garage? Do please explain.
glow   | What meter had you last? I have to know.
glow   | The traffic light says stop, then winks you go.
glow   | That warden chalks your tires a bit too slow.
glow   | The meter down the block? He's all for show.
heart  | Who is this shopping cart? Who is this cart?
heart  | That pay machine takes cards. They call it smart.
heart  | For whom, at junctions, do you stop and start?
heart  | That car wash is a lathered, twirling tart.
sigh   | You wink your lamps at every passerby.
sigh   | A ramp, a roof: what else can he supply?
sigh   | The first hour free? My darling, it's a lie.
sigh   | Who gets to soap you down and wipe you dry?
cold   | You have a home garage, or so I'm told.
cold   | I envy every road that you have rolled.
cold   | That wheel clamp only wants to have and hold.
cold   | Those airport lots are vast, but they are cold.
near   | What does that tunnel murmur in your ear?
near   | That bus has pulled up scandalously near.
near   | Your driver gets to touch you, and to steer!
near   | I don't much like that mailbox, or his leer.
