.headshot { justify-items: center; align-items: center; text-align: center }
.face { width: 9rem; height: 9rem; font-size: 3rem }
.profile { grid-template-columns: minmax(0, 36rem) 20rem }
@media (max-width: 62rem) { .profile { grid-template-columns: minmax(0, 36rem) } }
