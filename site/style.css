@import "stet/look";
@import "./scene.css";

@palette { color: #ff4f9e }

:root {
  --radius: 10px;
  --font-heading: Futura, "Century Gothic", "Trebuchet MS", "Liberation Sans", sans-serif;
}

body { background: #0b0917; }

main {
  position: relative;
  display: flex;
  flex-direction: column;
  min-height: 100dvh;
}

h1 {
  position: absolute;
  inset: 1rem auto auto 1.25rem;
  color: #ffe9b0;
  font-size: 0.95rem;
  letter-spacing: 0.22em;
  text-transform: uppercase;
  text-shadow: 0 0 0.8em #ff8a3d;
}

.scene { flex: 1 1 0; width: 100%; min-height: 13rem; }

.panel {
  padding: 1rem max(1rem, 50% - 36rem);
  border-top: 1px solid #2c2444;
}
