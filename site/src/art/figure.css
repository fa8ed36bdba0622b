/* When someone's manner changes, their arms move to the new pose. */
.arm * { transition: d .6s, cx .6s, cy .6s; }
