.drip { animation: drip 2.4s ease-in infinite }

@keyframes drip { 50% { translate: 0 0 } 95% { opacity: 1 } to { translate: 0 240px; opacity: 0 } }
