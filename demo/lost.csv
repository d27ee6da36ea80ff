player,lost_minutes
ann,180
bo,30
cy,5
