.who { display: grid }
