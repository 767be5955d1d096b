.week { display: grid }
