.bell { animation: toll 2s ease-in-out infinite alternate }
.glow { animation: flicker 1.3s infinite alternate }

@keyframes toll { from { rotate: -4deg } to { rotate: 4deg } }
@keyframes flicker { to { opacity: 0.14 } }
