.export { width: min(44rem, 100vw - 24px); max-width: none; }
