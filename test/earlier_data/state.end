
4222212413 20171 29 2 5175
