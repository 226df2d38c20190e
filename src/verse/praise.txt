night  | I'll dream about * all night.
night  | * could make a cab polite.
day    | * could steal my breath away.
day    | To see *, I'd gladly pay.
you    | I love *. I truly do.
you    | * would calm a rush-hour queue.
air    | * could make a warden stare.
air    | Beside *, what else is fair?
street | * could sanctify a street.
street | Against *, who could compete?
mine   | I'd build * a roadside shrine.
mine   | I call * a thing divine.
rain   | * would stop a speeding train.
rain   | I've got * upon the brain.
glow   | * could melt a yard of snow.
glow   | I see *, and overflow.
heart  | The Louvre should hang * as art.
heart  | * could jump-start any heart.
sigh   | * could make a bollard cry.
sigh   | I gaze upon * and sigh.
cold   | * should daily be extolled.
cold   | * could cure the common cold.
near   | * could make a tollbooth cheer.
near   | I'd sing about * all year.
