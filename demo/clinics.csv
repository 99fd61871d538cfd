clinic,systolic
Brook,135
Ashby,132
Ashby,136
Ashby,126
Ashby,154
Brook,105
Ashby,132
Ashby,130
Brook,130
Brook,115
Brook,130
Ashby,126
Brook,135
Brook,120
Brook,140
Brook,125
Ashby,100
Brook,140
Ashby,146
Ashby,108
Ashby,116
Ashby,122
Ashby,128
Ashby,134
Ashby,116
Ashby,148
Ashby,142
Ashby,126
Brook,135
Brook,145
Ashby,130
Brook,140
Brook,125
Brook,130
Brook,150
Ashby,118
Ashby,120
Brook,120
Brook,110
Brook,135
Ashby,120
Ashby,122
Brook,150
Ashby,120
Ashby,124
Ashby,128
Ashby,138
Ashby,138
Ashby,122
Ashby,110
Brook,130
Ashby,124
Ashby,140
Brook,145
Ashby,104
Ashby,112
Ashby,112
Ashby,118
Brook,155
Ashby,130
Brook,125
Ashby,114
Ashby,124
Ashby,134
