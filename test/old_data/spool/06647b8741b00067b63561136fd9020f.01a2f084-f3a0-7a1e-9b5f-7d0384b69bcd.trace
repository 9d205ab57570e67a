1,raise,A
9,enter,A,late