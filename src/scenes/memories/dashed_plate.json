{"visits":[
  {"arrival":{"id":"1","plate":"abc–123","date":"2027-01-05"},"features":[],
   "cents":5,"lines_sung":2,"ending":"heard_out"}
]}
