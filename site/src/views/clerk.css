.clerk { display: flex; align-items: start; gap: 14px; padding: 12px 2px 0; outline: 0 }
.clerk > div:last-child { display: grid; justify-items: start; gap: 5px }

.photo {
  flex: none;
  padding: 4px 4px 10px;
  line-height: 0;
  color: var(--department);
  background: #fff;
  box-shadow: 0 1px 3px #0007;
  rotate: -3deg;
}

p { margin: 0; line-height: 1.3 }
.cost { font-size: 12px; color: var(--soft-ink) }
