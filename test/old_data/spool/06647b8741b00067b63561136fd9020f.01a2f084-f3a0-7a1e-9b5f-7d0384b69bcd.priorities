A,2,5,note