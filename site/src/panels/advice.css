p {
  display: grid;
  place-items: center;
  min-height: 2.3rem;
  margin: 0;
  padding: 0.25rem 0.75rem;
  background: #26244a;
  font-size: 0.9rem;
  line-height: 1.25;
  text-align: center;
}

.refused { background: #8c1f35 }
