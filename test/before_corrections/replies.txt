{"items":[{"name":"CU/7 ","copper":7.0000,"deviation":0.1000},{"name":"R","copper":2.2000,"deviation":0.0500}],"next":null}
{"shipments":2,"released":1,"repeats":1,"blanks":{"passed":2,"failed":0},"duplicates":{"passed":2,"failed":0},"references":[{"name":"CU/7 ","passed":2,"failed":0,"bias_percent":0.00},{"name":"R","passed":0,"failed":2,"bias_percent":-9.09}],"leans":"neither","umpires":[]}
{"number":1,"released":[],"repeats":["A"],"held_stretches":[{"first_turn":1,"last_turn":5,"samples":["A"]}],"findings":[{"kind":"no_reference_passed","bags":[],"message":"No reference passed, so no reading can be trusted."},{"kind":"drift","bags":[1,2],"message":"The references read low, which casts doubt on turns 1 to 5."},{"kind":"failed_reference","bags":[1],"message":"Bag 1 is a reference that failed, which casts doubt on turns 1 to 5."},{"kind":"failed_reference","bags":[2],"message":"Bag 2 is a reference that failed, which casts doubt on turns 1 to 5."}],"unread_bags":[],"readings":[{"turn":1,"bag":1,"kind":"reference","name":"R","copper":2.0000,"expected":2.2000,"check":"failed","held":true},{"turn":2,"bag":2,"kind":"reference","name":"R","copper":2.0000,"expected":2.2000,"check":"failed","held":true},{"turn":3,"bag":3,"kind":"blank","copper":0.0000,"expected":0.0000,"check":"passed","held":true},{"turn":4,"bag":4,"kind":"sample","name":"A","copper":1.0000,"expected":1.0000,"check":"unchecked","held":true},{"turn":5,"bag":5,"kind":"duplicate","name":"A","copper":1.0000,"expected":1.0000,"check":"passed","held":true}],"comparisons":[]}
{"number":2,"released":["B"],"repeats":[],"held_stretches":[],"findings":[],"unread_bags":[],"readings":[{"turn":1,"bag":1,"kind":"blank","copper":0.0000,"expected":0.0000,"check":"passed","held":false},{"turn":2,"bag":2,"kind":"reference","name":"CU/7 ","copper":7.0000,"expected":7.0000,"check":"passed","held":false},{"turn":3,"bag":3,"kind":"sample","name":"B","copper":1.0000,"expected":1.0000,"check":"unchecked","held":false},{"turn":4,"bag":4,"kind":"duplicate","name":"B","copper":1.0000,"expected":1.0000,"check":"passed","held":false},{"turn":5,"bag":5,"kind":"reference","name":"CU/7 ","copper":7.0000,"expected":7.0000,"check":"passed","held":false}],"comparisons":[]}
{"name":"A","status":"repeat_ordered","history":[{"shipment":1,"bag":4,"copper":1.0000}]}
{"name":"B","status":"accepted","copper":1.0000,"history":[{"shipment":2,"bag":3,"copper":1.0000}]}
