.dial, .dial-day { height: 3rem; }
.dial { width: 20rem; max-width: 100%; font-size: 1.375rem; }
