.waves { animation: waves 2.5s linear infinite }
.wheel { animation: steer 3.5s ease-in-out infinite alternate }

@keyframes waves { to { translate: -40px 0 } }
@keyframes steer { to { rotate: 60deg } }
