.diner { opacity: 0; stroke: #100f2488; animation: arrive 4.3s linear infinite }
.smoke { opacity: 0; fill: #fff3dc; animation: drift 2.7s ease-out infinite }

@keyframes arrive {
  20%, 100% { opacity: 1 }
  to { translate: 0 0 }
}

@keyframes drift {
  15% { opacity: 0.45 }
  to { translate: 16px -42px; r: 15px }
}
