{"reports":[{"id":"93668b09-8d39-43a1-af28-041fd85244b5-1","exercise":"Copy a value","started":"2027-01-07T22:29:09.821014Z","is_finished":true,"steps":3,"real_steps":3,"right":6,"carried":2,"hints":0,"mistakes":[{"step":1,"cell":"a","typed":"3","due":"8"},{"step":1,"cell":"b","typed":"3","due":"8"}],"slips":[{"step":1,"title":"Reversed assignment"}]}]}