{"visits":[
  {"arrival":{"id":"1","plate":"abc123","date":"2027-01-05"},"features":["red"],
   "cents":25,"lines_sung":3,"ending":"broke_off","manner":"kind",
   "loose_end":{"rhyme":"sigh","word":"sky"}}
]}
