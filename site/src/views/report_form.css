.scrap-all { align-self: end; }
