{"reports":[{"id":"a5053806-9bfa-437e-9ea0-df12e8046353-1","exercise":"Copy a value","started":"2027-01-07T21:28:33.848624Z","is_finished":true,"steps":1,"real_steps":3,"right":1,"carried":0,"hints":1,"mistakes":[{"step":1,"cell":"a","typed":"3","due":"8"},{"step":1,"cell":"b","typed":"3","due":"8"},{"step":2,"cell":"line","typed":"end","due":"2"}],"slips":[{"step":1,"title":"Reversed assignment"}]}]}
