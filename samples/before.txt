# A made-up survey, in meters: distance, height, error.
0.0 411.997 0.002
3.3 412.059 0.002
8.3 412.147 0.005
12.1 412.222 0.005
15.2 412.270 0.005
18.2 412.335 0.005
22.3 412.404 0.002
26.6 412.480 0.002
29.7 412.536 0.002
33.6 412.600 0.005
39.5 412.701 0.002
44.7 412.779 0.003
48.6 412.848 0.002
55.3 412.939 0.005
61.7 413.048 0.002
68.1 413.140 0.002
74.1 413.202 0.005
77.9 413.260 0.003
83.3 413.328 0.005
88.7 413.383 0.002
93.6 413.433 0.005
98.8 413.488 0.003
102.1 413.517 0.002
106.7 413.550 0.005
112.6 413.610 0.005
119.5 413.653 0.005
125.1 413.681 0.002
131.2 413.720 0.002
135.8 413.747 0.003
140.6 413.763 0.003
146.2 413.783 0.002
153.0 413.811 0.002
158.1 413.823 0.002
164.6 413.840 0.002
171.4 413.850 0.005
175.8 413.863 0.003
180.6 413.873 0.002
185.8 413.878 0.002
192.2 413.898 0.003
195.5 413.898 0.002
200.3 413.905 0.003
205.8 413.917 0.003
210.0 413.926 0.002
213.7 413.936 0.003
219.3 413.945 0.003
224.2 413.962 0.002
228.4 413.974 0.003
231.8 413.988 0.002
238.7 414.016 0.005
241.8 414.030 0.002
244.9 414.043 0.002
249.6 414.071 0.002
256.5 414.113 0.005
261.1 414.147 0.003
266.7 414.189 0.005
273.6 414.242 0.002
277.8 414.278 0.002
283.8 414.349 0.005
289.1 414.398 0.002
292.3 414.430 0.002
299.1 414.514 0.005
