{"visits":[
  {"arrival":{"id":"1","plate":"luv123","date":"2027-01-09"},"features":["green","wagon","fins"],
   "cents":25,"lines_sung":10,"ending":"heard_out","manner":"kind"}
]}
