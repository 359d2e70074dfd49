.preview { position: sticky; top: 4.5rem }
.templates { --gap: .4rem }
form { max-width: none }
