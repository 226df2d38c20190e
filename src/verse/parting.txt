night  | My needle droops; the end is now in sight.
night  | The minutes go, however hard I fight.
night  | So short a stay, so long the coming night.
day    | The finest hours are those that tick away.
day    | I have so few lines left, so much to say.
day    | No meter ever made a motor stay.
you    | My ticks are numbered, and the number's few.
you    | The time we had! And O, my love, it flew.
you    | All love is borrowed time, and mine is through.
air    | I'll soon be guarding twenty feet of air.
air    | My time runs low, and none of it is spare.
air    | Tomorrow I shall look, and you not there.
street | I feel my clockwork falter, beat by beat.
street | How wide, how very wide will be the street.
street | Our brief transaction's very near complete.
mine   | I feel my needle's long and slow decline.
mine   | We're coming, darling, to the final line.
mine   | You'll have the open road, and I shall pine.
rain   | A few last ticks are all that now remain.
rain   | I'll keep your tire tracks till the next good rain.
rain   | I'd follow, but I'm bolted. All in vain.
glow   | The time is short, the needle's sinking low.
glow   | I'm made to stay, and you are made to go.
glow   | I've sung you very nearly all I owe.
heart  | The posted limit says that we must part.
heart  | I dread that little blink before you start.
heart  | The ticks come slower in my coin-fed heart.
sigh   | That's only condensation in my eye.
sigh   | My flag is rising, and the end is nigh.
sigh   | A meter may expire, but does not die.
cold   | Your space, my love, will very soon be cold.
cold   | Time is the only thing I ever sold.
cold   | My tale, like all my change, is nearly told.
near   | The hour of my expiry's drawing near.
near   | A turn, a signal, and you'll disappear.
near   | That drip is from the awning, not a tear.
