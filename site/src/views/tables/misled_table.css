/* The longest outcome takes two lines on a phone, and its dot stays beside the first. */
.status { align-items: baseline; white-space: normal }
