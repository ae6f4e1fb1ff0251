.honours { max-height: 13rem; overflow-y: auto }

table { width: 100%; margin: 0; border-collapse: separate; border-spacing: 0 }
th, td { height: 30px; padding: 4px 10px; background: #fffdf7 }
th { position: sticky; top: 0 }
