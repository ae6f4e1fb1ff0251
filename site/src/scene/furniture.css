.rattling { animation: rattle 0.1s steps(2) infinite }

@keyframes rattle { to { translate: 0 -2px } }
