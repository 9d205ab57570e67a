{"id":"01a2f0be-98ab-7e78-ab3a-c94f503ccd93","trace":"t.csv","uploaded_at":"2027-01-07T15:22:32.497Z","status":"done","over_budget":1,"report":{"unit":"ns","events":7,"lines":[{"name":"HI","priority":5,"budget":10000,"is_over_budget":false,"waits":1,"worst":{"latency":3000,"raised":{"event_index":2,"row":3,"time":6000},"entered":{"event_index":4,"row":5,"time":9000}},"preemptions":0,"masked_windows":1,"masked_time":2000,"costliest_window":{"opened":{"event_index":0,"row":1,"time":0},"closed":{"event_index":3,"row":4,"time":8000},"length":8000,"level":null,"cost":2000}},{"name":"MID","priority":3,"budget":10000,"is_over_budget":true,"waits":1,"worst":{"latency":19000,"raised":{"event_index":1,"row":2,"time":2000},"entered":{"event_index":6,"row":7,"time":21000}},"preemptions":0,"masked_windows":1,"masked_time":6000,"costliest_window":{"opened":{"event_index":0,"row":1,"time":0},"closed":{"event_index":3,"row":4,"time":8000},"length":8000,"level":null,"cost":6000}},{"name":"PEER","priority":3,"budget":100000,"is_over_budget":false,"waits":0,"worst":null,"preemptions":0,"masked_windows":0,"masked_time":0,"costliest_window":null},{"name":"LO","priority":1,"budget":100000,"is_over_budget":false,"waits":0,"worst":null,"preemptions":0,"masked_windows":0,"masked_time":0,"costliest_window":null}],"masked_windows":1,"delaying_windows":1,"costliest_window":{"opened":{"event_index":0,"row":1,"time":0},"closed":{"event_index":3,"row":4,"time":8000},"length":8000,"level":null,"cost":8000},"priority_conflicts":0,"first_conflict":null},"rejection":null}