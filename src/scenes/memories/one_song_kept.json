{"visits":[
  {"arrival":{"id":"1","plate":"luv123","date":"2027-01-02"},"features":["red","van"],
   "cents":25,"lines_sung":10,"ending":"heard_out","songs":[]},
  {"arrival":{"id":"2","plate":"luv123","date":"2027-01-03"},"features":["red","van"],
   "cents":5,"lines_sung":2,"ending":"heard_out","songs":[
    {"lines":["You came just yesterday! I love you so!",
              "Farewell. Check both your mirrors, love, and go."],"is_finished":true}]}
]}
