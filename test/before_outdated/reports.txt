{"number":1,"released":["A"],"repeats":[],"held_stretches":[{"first_turn":1,"last_turn":2,"samples":[]}],"findings":[{"kind":"failed_reference","bags":[3],"message":"Bag 3 is a reference that failed, which casts doubt on turns 1 to 2."}],"unread_bags":[],"readings":[{"turn":1,"bag":3,"kind":"reference","name":"HI","copper":1.6000,"expected":2.0000,"check":"failed","held":true},{"turn":2,"bag":4,"kind":"blank","copper":0.0000,"expected":0.0000,"check":"passed","held":true},{"turn":3,"bag":2,"kind":"reference","name":"LO","copper":0.2000,"expected":0.2000,"check":"passed","held":false},{"turn":4,"bag":1,"kind":"sample","name":"A","copper":2.4000,"expected":2.4000,"check":"unchecked","held":false},{"turn":5,"bag":5,"kind":"duplicate","name":"A","copper":2.4000,"expected":2.4000,"check":"passed","held":false}],"comparisons":[]}
{"number":2,"released":["B"],"repeats":[],"held_stretches":[{"first_turn":1,"last_turn":1,"samples":[]}],"findings":[],"unread_bags":[],"readings":[{"turn":1,"bag":1,"kind":"blank","copper":2.0000,"expected":0.0000,"check":"failed","held":true},{"turn":2,"bag":4,"kind":"reference","name":"R","copper":2.0000,"expected":2.0000,"check":"passed","held":false},{"turn":3,"bag":3,"kind":"sample","name":"B","copper":2.0000,"expected":2.0000,"check":"unchecked","held":false},{"turn":4,"bag":2,"kind":"duplicate","name":"B","copper":2.0000,"expected":2.0000,"check":"passed","held":false},{"turn":5,"bag":5,"kind":"reference","name":"R","copper":2.0000,"expected":2.0000,"check":"passed","held":false}],"comparisons":[]}
