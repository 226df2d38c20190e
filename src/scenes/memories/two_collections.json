{"visits":[
  {"arrival":{"id":"1","plate":"luv123","date":"2027-01-04"},"features":["red","van"],
   "cents":10,"lines_sung":4,"ending":"heard_out","songs":[
    {"lines":["A meter, humbly, begs to say hello.",
              "O van! O inner life! O room to spare!",
              "The traffic light says stop, then winks you go.",
              "Farewell, my love, and do pull out with care."],"is_finished":true}]},
  {"arrival":{"id":"2","plate":"cab7","date":"2027-01-04"},"features":["yellow","sedan"],
   "cents":10,"lines_sung":4,"ending":"heard_out","songs":[
    {"lines":["Who parks before me? O, arresting sight!",
              "Farewell, my love, and signal left or right."],"is_finished":true},
    {"lines":["An encore, love? For me? O Cupid's dart!",
              "Farewell: no change is given by my heart."],"is_finished":true}]},
  {"arrival":{"id":"3","plate":"luv123","date":"2027-01-05"},"features":["red","van"],
   "cents":25,"lines_sung":3,"ending":"broke_off","loose_end":{"rhyme":"glow","word":"so"},"songs":[
    {"lines":["Hail, sweetest thing to leave the outside lane!",
              "You came just yesterday! I love you so!",
              "Your second visit, love! Uncork champagne!"],"is_finished":false}]},
  {"arrival":{"id":"4","plate":"luv123","date":"2027-01-06"},"features":["red","van"],
   "cents":15,"lines_sung":6,"ending":"heard_out","songs":[
    {"lines":["Last time you fled mid-song. My springs run low.",
              "Your coat of red would shame a beating heart.",
              "That warden chalks your tires a bit too slow.",
              "Adieu, and may you never fail to start."],"is_finished":true},
    {"lines":["An encore, love? For me? O bliss untold!",
              "Adieu, and may your highways go untolled."],"is_finished":true}]}
]}
