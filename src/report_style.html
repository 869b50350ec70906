<style>
  body { font: 16px/1.5 system-ui, sans-serif; color: #1c2128; max-width: 80rem; margin: 2rem auto; padding: 0 1rem; }
  h1 { font-size: 1.4rem; color: white; padding: 0.6rem 1rem; border-radius: 0.3rem; }
  h1.unchanged { background: #1a7f37; }
  h1.changed { background: #b3261e; }
  h1.not_verified, h1.cut_short { background: #9a6700; }
  li { break-inside: avoid; }
  img { display: block; max-width: 100%; margin: 0.3rem 0 1.5rem; border: 1px solid #788291; }
  figure { margin: 0; }
  figcaption { font-size: 0.85rem; color: #57606a; }
  .added { color: #0050ff; }
  .removed { color: #e60000; }
</style>
