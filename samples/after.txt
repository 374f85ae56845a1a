# A made-up survey, in meters: distance, height, error.
# The line has dropped and tilted, has sagged by 0.3 around 100, and wasn't surveyed from 200 to 240.
0.0 411.954 0.002
4.5 412.035 0.003
11.1 412.152 0.002
16.1 412.239 0.005
20.4 412.322 0.005
27.0 412.434 0.002
33.2 412.541 0.002
37.6 412.612 0.002
42.1 412.687 0.003
48.8 412.792 0.005
52.1 412.840 0.002
55.4 412.893 0.002
59.5 412.954 0.003
64.9 413.021 0.003
69.1 413.076 0.005
72.6 413.106 0.002
77.1 413.139 0.002
83.4 413.147 0.003
90.1 413.120 0.002
95.4 413.102 0.002
99.9 413.124 0.003
105.2 413.198 0.002
111.3 413.329 0.003
114.3 413.396 0.002
120.8 413.519 0.002
124.6 413.575 0.005
130.3 413.629 0.002
136.3 413.660 0.002
142.5 413.696 0.003
147.7 413.710 0.005
152.0 413.727 0.002
155.0 413.733 0.003
159.6 413.741 0.005
162.9 413.761 0.003
166.3 413.760 0.002
172.4 413.770 0.005
177.6 413.779 0.003
181.4 413.789 0.003
188.3 413.799 0.005
191.7 413.805 0.003
195.9 413.807 0.003
199.6 413.814 0.003
242.4 413.934 0.002
248.2 413.964 0.003
253.4 413.993 0.002
259.5 414.031 0.002
263.1 414.057 0.002
267.1 414.084 0.002
271.8 414.119 0.003
277.0 414.176 0.005
280.7 414.202 0.005
283.8 414.232 0.005
289.6 414.291 0.002
295.0 414.351 0.002
299.6 414.415 0.005
