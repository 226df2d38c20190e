{"visits":[
  {"arrival":{"id":"1","plate":"luv123","date":"2027-01-06"},"features":["green","wagon","fins"],
   "cents":25,"lines_sung":3,"ending":"broke_off","loose_end":{"rhyme":"street","word":"concrete"}},
  {"arrival":{"id":"2","plate":"luv123","date":"2027-01-07"},"features":["green","wagon","fins"],
   "cents":0,"lines_sung":0,"ending":"paid_nothing"},
  {"arrival":{"id":"3","plate":"van1","date":"2027-01-07"},"features":["red","van"],
   "cents":10,"lines_sung":4,"ending":"heard_out"},
  {"arrival":{"id":"4","plate":"luv123","date":"2027-01-08"},"features":["green","wagon","fins"],
   "cents":0,"lines_sung":0,"ending":"paid_nothing"},
  {"arrival":{"id":"5","plate":"mute","date":"2027-01-08"},"features":["green","wagon","fins"],
   "cents":0,"lines_sung":0,"ending":"paid_nothing"}
]}
