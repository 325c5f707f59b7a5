.specimen { max-width: 400px; margin: 18px auto 22px; }
ol { margin: 0 auto; max-width: 33rem; padding-left: 22px; font-size: 1.08rem; line-height: 1.3; }
li { margin: 0 0 8px; }
li::marker { color: var(--post-red); font-weight: 700; }
button { display: flex; height: 44px; margin: 18px auto 0; padding-inline: 32px; font-size: 1.1rem; }
