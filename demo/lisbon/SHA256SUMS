18b786034d9a297d9897d011e26b3db712a3fa4348e2a70e424f6b6dffedeaea  places.csv
800a4c82fdefbc9aaa1dc54198d0798672be9048b227e532195ab43cae62b8c2  segments.csv
