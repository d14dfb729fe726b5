/* It may name all 260 suitcases, and mustn't push the game off a phone's screen. */
.unread { max-height: 8rem; margin-bottom: 0.9rem; overflow-y: auto }
