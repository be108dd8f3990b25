.export { width: min(62rem, 100vw - 24px); max-width: none; }
#export-warning { margin-top: 10px; }
