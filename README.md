# linkmeter
Summarizes numbered arrivals as loss, duplication, reordering, jitter and loss bursts, using a small window of bits and storing none of the messages.
