dt small { display: block }
