button { margin: 0.6rem 0.9rem 0.6rem auto; padding-inline: 0.6rem; font-size: 0.85rem; }
