{"id":"01a2f084-ee1b-795a-81e5-18c45eec70bc","trace":"t","uploaded_at":"2027-01-07T14:19:33.309Z","status":"done","over_budget":0,"report":{"unit":"ns","events":1,"lines":[{"name":"A","priority":2,"budget":5000,"is_over_budget":false,"waits":1,"worst":{"latency":0,"raised":{"event_index":0,"row":1,"time":1000},"entered":null},"preemptions":0,"masked_windows":0,"masked_time":0,"costliest_window":null}],"masked_windows":0,"delaying_windows":0,"costliest_window":null,"priority_conflicts":0,"first_conflict":null},"rejection":null}