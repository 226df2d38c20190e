night  | Farewell, my love, and signal left or right.
night  | Goodbye! May you be spared at every light.
night  | Adieu, adieu. You'll find me bolted tight.
day    | Farewell, and may you have the right of way.
day    | Goodbye, my love. Come back some other day.
day    | Adieu. You go, and I, of course, shall stay.
you    | Farewell, and keep me in your rearward view.
you    | Goodbye. My time was all well spent on you.
you    | Adieu, my only vehicle, adieu.
air    | Farewell, my love, and do pull out with care.
air    | Goodbye. Be parked, and happy, anywhere.
air    | Adieu, and may your fines be light and rare.
street | Farewell, you passing glory of the street.
street | Goodbye, my love. This song is your receipt.
street | Adieu, till curb and tire again shall meet.
mine   | Farewell, and may you never get a fine.
mine   | Goodbye, who were, at hourly prices, mine.
mine   | Adieu, my dear four-wheeling valentine.
rain   | Farewell, my love, and keep within your lane.
rain   | Goodbye, and take it gently in the rain.
rain   | Adieu. You drive, my darling; I remain.
glow   | Farewell. Check both your mirrors, love, and go.
glow   | Goodbye, my dear, and take the corners slow.
glow   | Adieu, and may you never need a tow.
heart  | Farewell: no change is given by my heart.
heart  | Goodbye. Release your brakes, and me. Depart.
heart  | Adieu, and may you never fail to start.
sigh   | Farewell, and honk if you are passing by.
sigh   | My flag goes up. Goodbye, my love, goodbye.
sigh   | Adieu, and may your roads be straight and dry.
cold   | Farewell, whom I could time but never hold.
cold   | Goodbye, and mind the bridges when it's cold.
cold   | Adieu, and may your highways go untolled.
near   | Farewell. You know the place: I shall be here.
near   | Goodbye, my love, and may the road be clear.
near   | Adieu, my brief, my stationary dear.
