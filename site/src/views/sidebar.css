nav small { margin: 1.25rem 0.6rem 0.25rem }
nav span { min-width: 0; max-width: 100%; overflow: hidden; text-overflow: ellipsis }
