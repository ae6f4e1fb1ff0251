.eyes { animation: blink 5s infinite }

@keyframes blink { 0%, 94%, 100% { scale: 1 } 97% { scale: 1 0.1 } }
