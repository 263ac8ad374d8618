#epilogue h2 { font-size: clamp(1.9rem, 5vw, 2.8rem) }
