.waves { animation: waves 2.5s linear infinite }
.wheel { animation: swing 7s ease-in-out infinite; --swing: 30deg }
.bell { animation: swing 4s ease-in-out infinite; --swing: 4deg }
.glow { animation: flicker 1.3s infinite alternate }
.drip { animation: drip 2.4s ease-in infinite }

@keyframes waves { to { translate: -40px 0 } }
@keyframes swing { 0%, 100% { rotate: calc(-1 * var(--swing)) } 50% { rotate: var(--swing) } }
@keyframes flicker { to { opacity: 0.14 } }
@keyframes drip { 50% { translate: 0 0 } 95% { opacity: 1 } to { translate: 0 240px; opacity: 0 } }
