{"visits":[
  {"arrival":{"id":"1","plate":"luv123","date":"2027-01-05"},"features":[],
   "cents":5,"lines_sung":2,"ending":"heard_out","songs":[{"lines":[],"is_finished":true}]}
]}
