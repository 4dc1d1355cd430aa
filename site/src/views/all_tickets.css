.row-link { display: grid; justify-items: start; gap: 0; line-height: 1.25 }
.row-link b { font-weight: 600 }
