/* The links scroll, however many there are, so that the buttons after them stay in the window. */
nav { min-height: 0; overflow: auto; scrollbar-width: thin }
nav a { flex-shrink: 0; max-width: 100% }
nav small { margin: 1.25rem 0.6rem 0.25rem }
nav span { min-width: 0; max-width: 100%; overflow: hidden; text-overflow: ellipsis }

/* On the narrowest phones, the buttons need the name's room. */
@media (width < 22rem) {
  .brand span { display: none }
}
