section { max-width: 52rem; padding: 0 1rem 1rem; }
.panel > header { padding-inline: 0; }
