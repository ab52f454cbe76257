.title { max-width: 11rem; overflow: hidden; text-overflow: ellipsis; white-space: nowrap; }

@media (width < 74rem) {
  .title { display: none; }
}
