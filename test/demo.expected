First second, at 1000 calls a second with a burst of 200
  busy   served 1199  throttled 98801  refused 0  credit   0
  quiet  served   50  throttled     0  refused 0  credit 199
Next second, with the busy guest's burst spent
  busy   served 1000  throttled 99000  refused 0  credit   0
  quiet  served   50  throttled     0  refused 0  credit 199
A second after both sat idle for a year
  busy   served 1199  throttled 98801  refused 0  credit   0
  quiet  served   50  throttled     0  refused 0  credit 199
A second after the busy guest is cut to 100 calls a second
  busy   served  100  throttled 99900  refused 0  credit   0
  quiet  served   50  throttled     0  refused 0  credit 199
A reading one tick earlier than the last
  quiet  served    0  throttled     0  refused 1  credit 199
A second of batches of 512, in pieces of 50 or more, parked in between
  batch  units  1174  requests     44  waits 22
Next second, with the batching guest's burst spent
  batch  units  1024  requests     44  waits 22
