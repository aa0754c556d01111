.neighbor { display: grid; gap: 5px; font-size: 16px; line-height: 1.3 }
h2 { margin-top: 3px; font-size: 19px; -webkit-text-stroke: 0.4px }

.names { display: grid; grid-template-columns: repeat(4, 1fr); gap: 4px }
.names button { min-height: 30px; height: 30px; padding: 0; font-size: 16px }

.meddling { display: flex; gap: 6px; margin-top: 3px }
.meddling button { flex: 1; padding: 0 4px; font-size: 16px; white-space: nowrap }
.meddling button:first-child { background: #ffc58f }
.meddling button:last-child { background: #c4e4fa }
