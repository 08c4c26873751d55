textarea { min-height: 11rem; max-height: 45dvh; }
