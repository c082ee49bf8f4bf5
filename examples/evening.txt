# Three cars want L1, which has room for two of their minimums.
supply 16 16 16
auto-ack 0:00:02

0:00:00 arrive A all 6 16
0:01:00 arrive B L1 6 32
0:02:00 arrive C L1 6 32
0:20:00 status
