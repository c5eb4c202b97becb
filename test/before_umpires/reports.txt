{"number":1,"released":["A","B"],"repeats":[],"held_stretches":[],"findings":[],"unread_bags":[],"readings":[{"turn":1,"bag":1,"kind":"reference","name":"R","copper":2.0200,"expected":2.0000,"check":"passed","held":false},{"turn":2,"bag":2,"kind":"blank","copper":0.0000,"expected":0.0000,"check":"passed","held":false},{"turn":3,"bag":3,"kind":"sample","name":"B","copper":1.0000,"expected":1.0000,"check":"unchecked","held":false},{"turn":4,"bag":4,"kind":"sample","name":"A","copper":1.0000,"check":"unchecked","held":false},{"turn":5,"bag":5,"kind":"reference","name":"R","copper":2.0200,"expected":2.0000,"check":"passed","held":false},{"turn":6,"bag":6,"kind":"duplicate","name":"B","copper":1.0000,"expected":1.0000,"check":"passed","held":false}]}
{"number":2,"released":[],"repeats":["C"],"held_stretches":[{"first_turn":1,"last_turn":5,"samples":["C"]}],"findings":[{"kind":"no_reference_passed","bags":[],"message":"No reference passed, so no reading can be trusted."},{"kind":"drift","bags":[3,4],"message":"The references read high, which casts doubt on turns 1 to 5."},{"kind":"failed_reference","bags":[3],"message":"Bag 3 is a reference that failed, which casts doubt on turns 1 to 5."},{"kind":"failed_reference","bags":[4],"message":"Bag 4 is a reference that failed, which casts doubt on turns 1 to 5."}],"unread_bags":[],"readings":[{"turn":1,"bag":1,"kind":"sample","name":"C","copper":1.0000,"expected":1.0000,"check":"unchecked","held":true},{"turn":2,"bag":2,"kind":"duplicate","name":"C","copper":1.0000,"expected":1.0000,"check":"passed","held":true},{"turn":3,"bag":3,"kind":"reference","name":"R","copper":3.0000,"expected":2.0000,"check":"failed","held":true},{"turn":4,"bag":4,"kind":"reference","name":"R","copper":3.0000,"expected":2.0000,"check":"failed","held":true},{"turn":5,"bag":5,"kind":"blank","copper":0.0000,"expected":0.0000,"check":"passed","held":true}]}
{"number":3,"released":[],"repeats":["C"],"held_stretches":[{"first_turn":1,"last_turn":5,"samples":["C"]}],"findings":[{"kind":"voided","bags":[],"message":"The shipment was voided: list leaked"}],"unread_bags":[],"readings":[{"turn":1,"bag":1,"kind":"duplicate","name":"C","copper":1.0000,"expected":1.0000,"check":"passed","held":true},{"turn":2,"bag":2,"kind":"reference","name":"R","copper":2.0000,"expected":2.0000,"check":"passed","held":true},{"turn":3,"bag":3,"kind":"blank","copper":0.0000,"expected":0.0000,"check":"passed","held":true},{"turn":4,"bag":4,"kind":"reference","name":"R","copper":2.0000,"expected":2.0000,"check":"passed","held":true},{"turn":5,"bag":5,"kind":"sample","name":"C","copper":1.0000,"expected":1.0000,"check":"unchecked","held":true}]}
